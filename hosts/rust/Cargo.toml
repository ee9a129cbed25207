[package]
name = "router"
version = "0.1.0"
edition = "2021"

[dependencies]
stet_hotconfig = { path = "../../dist/rust" }
