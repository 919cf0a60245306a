// The state of the screen, and what the user can do to it.
import ./notebook { Notebook }

pub data App { notebook: Notebook }

pub fn App.new(text: Str) -> App { App { notebook: Notebook.new(text) } }
