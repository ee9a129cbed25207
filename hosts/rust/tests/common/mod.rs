use std::{env, fs, path::PathBuf, process};

/// A temporary config folder, whose parent is also the test's own.
pub struct Folder {
    root: PathBuf,
    pub path: PathBuf,
}

impl Folder {
    pub fn new(test: &str) -> Folder {
        let root = env::temp_dir().join(format!("hotconfig-{}-{test}", process::id()));
        let path = root.join("conf");
        fs::create_dir_all(&path).unwrap();
        Folder { root, path }
    }

    /// Saves by renaming, so that a stalled test never leaves a file half written.
    pub fn save(&self, name: &str, text: &str) {
        let draft = self.path.join(".draft");
        fs::write(&draft, text).unwrap();
        fs::rename(draft, self.path.join(name)).unwrap();
    }
}

impl Drop for Folder {
    fn drop(&mut self) {
        fs::remove_dir_all(&self.root).unwrap();
    }
}
