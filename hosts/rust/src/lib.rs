//! This is only here so that `cargo test` runs the Rust examples in the project's README.md.
#[cfg(doctest)]
#[doc = include_str!("../../../README.md")]
struct Readme;
