part of expectations

// An object is admitted just when each name is, whether or not the object has such a field.
pub proof fn admits_by_fields(wanted: Members, object: Tree) {
  claim Expected.object(wanted).admits(object)
    == (object is :object(_) and every name: Text { wanted.admits_field(name, object) })

  prove every name, field in wanted.named {
    wanted.admits_field(name, object) == field.admits(object.get(name))
  } by {
    prove identical(wanted.field(name), field)
    unfold wanted.admits_field(name, object)
  }

  prove every name: Text {
    wanted.named.has(name)
      or wanted.admits_field(name, object) == wanted.others.admits(object.get(name))
  } by {
    unfold wanted.admits_field(name, object)
  }

  prove if every name, _ in wanted.named { wanted.admits_field(name, object) } {
    every name: Text {
      not wanted.named.has(name) or wanted.admits_field(name, object)
    }
  }

  prove if every name: Text { wanted.admits_field(name, object) } {
    every name, _ in wanted.named { wanted.admits_field(name, object) }
  }
}
