// The names in a folder of builds.

// Hidden folders are never builds, so an upload can take its time under a hidden name.
pub fn may_be_build(name: Str) -> Bool { not name.starts_with(".") and not is_reserved(name) }

// The file system's own folder at the top of a disk, which only root may open.
pub fn is_reserved(name: Str) -> Bool { name == "lost+found" }
