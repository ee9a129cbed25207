#!/bin/sh
# Builds the library as a crate, and runs the Rust tests on real folders.
set -eu

stet build --lib rust hotconfig.stet -o dist/rust
cargo test --offline --quiet --manifest-path hosts/rust/Cargo.toml
