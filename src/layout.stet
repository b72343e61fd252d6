// The names in a folder of builds.

// Holds the record of each removed build.
pub const archive = ".removed"

const archived_suffix = ".json"

// A build's folder has this before its name while it's being removed.
const hidden_prefix = ".removing-"

// The folder at the top of a disk that only root may open.
pub const lost_and_found = "lost+found"

// Hidden folders are never builds, so an upload can take its time under a hidden name.
pub fn may_be_build(name: Str) -> Bool { not name.starts_with(".") and name != lost_and_found }

pub fn hidden_name(build: Str) -> Text { "{hidden_prefix}{build}" }

// Returns the name of the build that's being removed in a folder of this name.
pub fn hidden_build(name: Str) -> Str? { name.strip_prefix(hidden_prefix) }

pub fn archived_path(build: Str) -> Text { "{archive}/{build}{archived_suffix}" }

// Returns the name of the build whose record has this name in the archive.
pub fn archived_build(name: Str) -> Str? { name.strip_suffix(archived_suffix) }
