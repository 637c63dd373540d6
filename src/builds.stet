// The two builds, and where their runs are. Each build has a list of folders, in which a run is the
// file FOLDER/BENCHMARK/RUN.

pub type Build = old_build | new_build

// Folders often reuse a file's name, so a run also goes by its folder's position in the build's
// list.
pub data RunName { folder_at: Size, file: Text }

pub fn RunName.label(self) -> Text {
  if @folder_at == 0 { @file } else { "{@folder_at + 1}/{@file}" }
}

pub fn run_path(folder: Path, benchmark: Str, name: Str) -> Path { "{folder}/{benchmark}/{name}" }

pub data BadInput { message: Text }
