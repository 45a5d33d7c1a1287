// Ranks the rescues by how many languages each actor would have to learn.
part of verdict

fn ranked_rescues(play: Play, travelers: [Traveler], found: [rescues.Rescue]) -> List<Rescue> {
  claim are_same_rescues(play, travelers, found, result)
  claim promises.has_easiest_first(result)
  claim every rescue in result { promises.has_its_languages(play, travelers, rescue) }
  claim if promises.has_unique_ids(play, travelers) and rescues.has_no_repeats(found) {
    result.all_distinct(rescue => (rescue.role.id, rescue.actor.id))
  }

  spoken = travelers.map(traveler => keys_of(traveler.languages))
  unranked = found.map(rescue => {
    role = play.roles[rescue.role]
    new_languages = unspoken(role.languages, spoken[rescue.actor()])
    Rescue { role: named(role), actor: travelers[rescue.actor()].named(), new_languages }
  })

  prove every rescue in unranked { promises.has_its_languages(play, travelers, rescue) }
  unranked.sorted_by(each => (each.new_languages.size, each.role.id, each.actor.id))
}

fn keys_of(names: [Text]) -> Set<Text> {
  claim every key: Text {
    result.has(key) == any each in names { name.key(each) == key }
  }

  Set.of(names.map(each => name.key(each)))
}

// A role may list a language twice, perhaps in two spellings, but there's only one to learn.
fn unspoken(languages: [Text], spoken_keys: Set<Text>) -> List<Text> {
  claim result.all_distinct(language => name.key(language))
  claim every language in result {
    languages.has(language) and not spoken_keys.has(name.key(language))
  }

  claim every language in languages {
    spoken_keys.has(name.key(language)) or promises.has_name(result, language)
  }

  var new = List<Text>(), keys = Set<Text>()
  for language in languages {
    invariant every each in new {
      languages.has(each) and keys.has(name.key(each)) and not spoken_keys.has(name.key(each))
    }

    invariant every key in keys {
      any each in new { name.key(each) == key }
    }

    key = name.key(language)
    if not spoken_keys.has(key) and keys.add(key) { new.push(language) }
  }

  new
}
