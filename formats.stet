// Lets a caller save these types as JSON or as bytes, if its own types can be.

part of deciders

import bytes { Bytes }
import json { Json }

pub Snapshot<State: Json> is Json
pub Snapshot<State: Bytes<For>> is Bytes

pub Commit<Event: Json> is Json
pub Commit<Event: Bytes<For>> is Bytes

pub Either<Left: Json, Right: Json> is Json
pub Either<Left: Bytes<For>, Right: Bytes<For>> is Bytes

pub Pair<Left: Json, Right: Json> is Json
pub Pair<Left: Bytes<For>, Right: Bytes<For>> is Bytes
