# files: herdbook
[package]
name = "glue"
edition = "2024"

[lib]
path = "src/old_module.rs"

[workspace]

[dependencies]
herdbook = { path = "herdbook" }
