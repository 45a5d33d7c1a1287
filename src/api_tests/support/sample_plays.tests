// The plays that several files' tests record, as the JSON that's sent, and ways to edit one. The
// roles' ids in these comments are for the first play that a test records.
import json { Json, RawJson }

// The Drummer (role 3) goes off two minutes before Baroka (role 4) comes on.
pub const lion: Str = `
  {"title":"The Lion and the Jewel","roles":[
  {"name":"Sidi","languages":["English"],"change_seconds":60},
  {"name":"Lakunle","languages":["English"],"change_seconds":60},
  {"name":"Drummer","languages":[],"change_seconds":30},
  {"name":"Baroka","languages":["English","Yoruba"],"change_seconds":120}],"scenes":[
  {"name":"Morning","seconds":900,"roles":["Sidi","Lakunle","Drummer"]},
  {"name":"Noon","seconds":120,"roles":["Lakunle"]},
  {"name":"Night","seconds":900,"roles":["baroka","Sidi"]}]}
  `

// Its roles' ids are 1 to 4, and there are two minutes between each one's scene and the next's.
pub const solos: Str = `
  {"title":"Solos","roles":[
  {"name":"Drummer","languages":[],"change_seconds":30},
  {"name":"King","languages":[],"change_seconds":30},
  {"name":"Guard","languages":[],"change_seconds":30},
  {"name":"Crier","languages":[],"change_seconds":30}],"scenes":[
  {"name":"Market","seconds":600,"roles":["Drummer"]},
  {"name":"Interval","seconds":120,"roles":[]},
  {"name":"Palace","seconds":600,"roles":["King"]},
  {"name":"Interval","seconds":120,"roles":[]},
  {"name":"Gate","seconds":600,"roles":["Guard"]},
  {"name":"Interval","seconds":120,"roles":[]},
  {"name":"Square","seconds":600,"roles":["Crier"]}]}
  `

// Its roles' ids are 1 to 4. The Drummer is on with the King, and then the King with the Guard.
pub const drum: Str = `
  {"title":"Drum","roles":[
  {"name":"Drummer","languages":[],"change_seconds":60},
  {"name":"King","languages":[],"change_seconds":60},
  {"name":"Guard","languages":[],"change_seconds":60},
  {"name":"Crier","languages":[],"change_seconds":60}],"scenes":[
  {"name":"Market","seconds":300,"roles":["Drummer","King"]},
  {"name":"Interval","seconds":120,"roles":[]},
  {"name":"Gate","seconds":300,"roles":["King","Guard"]},
  {"name":"Interval","seconds":120,"roles":[]},
  {"name":"Square","seconds":300,"roles":["Crier"]}]}
  `

// Each role is alone in a scene of 300 seconds, and no costume takes any time to change.
pub fn one_after_another(title: Str, role_names: [Text]) -> Text {
  json.encode(Play {
    id: none,
    version: none,
    title,
    roles: role_names.map(name => Role { id: none, name, languages: [], change_seconds: 0 }),
    scenes: role_names.map(name => Scene { name, seconds: 300, roles: [name] }),
  })
}

// ## Editing
// Each of these takes one of the plays above, or a play as the server sent it. It writes the result
// just as the server would, so that can be compared with a reply.

pub data Play is Json {
  id: Int?,
  version: RawJson?,
  title: Text,
  roles: List<Role>,
  scenes: List<Scene>,
}

pub data Role is Json { id: Int?, name: Text, languages: List<Text>, change_seconds: Int }
pub data Scene is Json { name: Text, seconds: Int, roles: List<Text> }

pub fn edited(play_json: Str, change: fn(edit Play)) -> Text {
  var play = json.decode_strict<Play>(play_json)
  change(edit play)
  json.encode(play)
}

pub fn titled(play_json: Str, title: Str) -> Text { edited(play_json, play => play.title = title) }

pub fn at_version(play_json: Str, version: Int) -> Text { with_version(play_json, "{version}") }

// The version is any JSON, so that it can be one that should be refused.
pub fn with_version(play_json: Str, json_value: Str) -> Text {
  edited(play_json, play => play.version = json.decode<RawJson>(json_value))
}

pub fn with_change_time(play_json: Str, role_name: Str, seconds: Int) -> Text {
  edited(play_json, play => {
    edit role = play.roles.first_where(role => role.name == role_name) else panic("no such role")
    role.change_seconds = seconds
  })
}

// The scenes that these roles are in go too. The intervals stay.
pub fn without_roles(play_json: Str, names: [Str]) -> Text {
  edited(play_json, play => {
    play.roles.retain(role => not names.has(role.name))
    play.scenes.retain(scene => not scene.roles.any(name => names.has(name)))
  })
}
