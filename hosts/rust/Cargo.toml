[package]
name = "trial-report"
version = "0.1.0"
edition = "2021"

[dependencies]
stet_fairfield = { path = "../../dist/rust" }
