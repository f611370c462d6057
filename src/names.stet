// The molecules that a booklet gives names of its own.
import unicode
import ./kit { Model }
import ./spaces { single_spaced }

// The model is shared, since a short name may stand for a large molecule many times over.
pub data Named { title: Text, model: Frozen<Model> }

pub type Names { by_key: Map<Text, Named> }

pub fn Names.new() -> Names { Names { by_key: Map() } }

pub fn Names.add(edit self, name: Str, take model: Model) {
  @by_key[key(name)] = Named { title: single_spaced(name), model: Frozen.of(model) }
}

pub fn Names.find(self, name: Str) -> Named? { @by_key.get(key(name)) }

pub fn Names.has(self, name: Str) -> Bool { @by_key.has(key(name)) }

fn key(name: Str) -> Text { unicode.name_key(single_spaced(name)) }
