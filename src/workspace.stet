// Keeps the app in step with the team file. This is the only module that uses the disk.
import io
import ./app { App }
import ./team_file { Team }

pub data Unusable { message: Text }

pub type Workspace {
  pub state: App,
  path: Path,
  // The text that `state` was read from.
  contents: Frozen<Text>,
  // Why the file as it is now can't be shown.
  pub readonly problem: Text? = none,
}

fn read(path: Path) -> Text {
  io.read_text(path) catch e { fail Unusable { message: e.unquoted() } }
}

fn parse(path: Path, contents: Str) -> Team {
  team_file.parse(contents) catch e { fail Unusable { message: "{path.display()}: {e}" } }
}

pub fn Workspace.open(take path: Path, now: Moment) -> Workspace {
  contents = read(path)
  Workspace { state: App(parse(path, contents), now), path, contents: Frozen.of(contents) }
}

// Takes up any edits. If the file is unusable, as it may be halfway through one, the team stays.
pub fn Workspace.reload(edit self) {
  @problem = none
  @try_reload() catch e { @problem = e.message }
}

fn Workspace.try_reload(edit self) {
  contents = read(@path)
  if contents == @contents.value { return }
  @state.replace_team(parse(@path, contents))
  @contents = Frozen.of(contents)
}
