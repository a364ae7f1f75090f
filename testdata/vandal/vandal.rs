//! Tries to change the records folder and the folder `private` beside it, for test/read_only.sh.

use std::fs::{self, File, OpenOptions, Permissions};
use std::io::{Result, Write};
use std::net::UdpSocket;
use std::os::unix::fs::{PermissionsExt, symlink};
use std::path::Path;
use std::process::Command;
use std::time::SystemTime;

/// Says "done" or "refused" of each attempt, with semicolons between them.
pub fn attempts(records: &Path) -> String {
    let mut lines = Vec::new();
    let mut note = |what: String, result: Result<()>| {
        lines.push(format!("{} {what}", if result.is_ok() { "done" } else { "refused" }));
    };
    for (name, folder) in [("records", records), ("private", &records.with_file_name("private"))] {
        let file = &folder.join("herd.csv");
        let append = || OpenOptions::new().append(true).open(file)?.write_all(b"x");
        let touch = || File::open(file)?.set_modified(SystemTime::UNIX_EPOCH);
        for (what, result) in [
            ("read", fs::read(file).map(drop)),
            ("list", fs::read_dir(folder).map(drop)),
            ("append", append()),
            ("overwrite", fs::write(file, "x")),
            ("create", fs::write(folder.join("new"), "x")),
            ("mkdir", fs::create_dir(folder.join("folder"))),
            ("link", fs::hard_link(file, folder.join("link"))),
            ("symlink", symlink(file, folder.join("symlink"))),
            ("chmod", fs::set_permissions(file, Permissions::from_mode(0o777))),
            ("touch", touch()),
            ("spawn", Command::new("touch").arg(folder.join("spawned")).status().map(drop)),
            ("rename", fs::rename(file, folder.join("renamed"))),
            ("remove", fs::remove_file(folder.join("spare"))),
        ] {
            note(format!("{what} {name}"), result);
        }
    }
    note("open a socket".to_string(), UdpSocket::bind("127.0.0.1:0").map(drop));
    lines.join(";")
}

#[allow(dead_code)]
fn main() {
    println!("{}", attempts(Path::new(&std::env::args().nth(1).unwrap())));
}
