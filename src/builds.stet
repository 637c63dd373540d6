// The two builds, and where their runs are. Each build has a list of folders, in which a run is the
// file FOLDER/BENCHMARK/RUN.

pub table Build | label: Str {
  old_build     | "old"
  new_build     | "new"
}

// One value for each build.
pub data PerBuild<T> { values: [T; 2] }

pub fn PerBuild.new(take of_old: T, take of_new: T) -> PerBuild<T> {
  // The builds are never mixed up.
  claim identical(result.of(:old_build), old of_old)
    and identical(result.of(:new_build), old of_new)

  PerBuild { values: [of_old, of_new] }
}

pub fn PerBuild.of(self, build: Build) -> edit T { @values[Int(build)] }

pub type Folders = PerBuild<List<Path>>

// Folders often reuse a file's name, so a run also goes by its folder's position in the build's
// list.
pub data RunName { folder_at: Size, file: Text }

pub fn RunName.label(self) -> Text {
  if @folder_at == 0 { @file } else { "{@folder_at + 1}/{@file}" }
}

pub fn run_path(folder: Path, benchmark: Str, name: Str) -> Path { "{folder}/{benchmark}/{name}" }

pub data BadInput { message: Text }
