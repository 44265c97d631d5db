[package]
name = "split-manual"
version = "0.1.0"
edition = "2021"

[dependencies]
stet_splitter = { path = "../../dist/rust" }
