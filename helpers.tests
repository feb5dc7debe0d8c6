import json { Tree }

pub fn tree(source: Str) -> Tree { json.decode<Tree>(source) }
