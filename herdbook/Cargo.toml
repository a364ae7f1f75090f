[package]
name = "herdbook"
version = "1.0.0"
edition = "2024"
