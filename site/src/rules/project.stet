// All that a person has made here, which is what the page saves.
import json { Json }
import ./library { Library }
import ./style { Style }

pub data Project { essay: Text, library: Library, style: Style = :author_date }
pub Project is Json
