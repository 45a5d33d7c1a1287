// The stage manager records the plays, and every member can read them.
import error
import json { Json }
import sql { Row }
import server/db { Page, Tx }
import server/http { Created }
import server/owned
import server/row
import server/verbs { Verbs }
import ./access { AnyMember, Login, StageManager }
import ./casting/rules { Seconds }
import ./name
import ./promises
import ./script { Script }

pub fn add_routes(edit router: http.Router<Login>) {
  router.read("GET /plays", list_plays)
  router.query("GET /plays/:id", show_play)
  router.change("DELETE /plays/:id", remove_play)

  // This is room for a hundred roles in each of a hundred scenes.
  router.with(http.Options { max_body: 2_000_000, cpu: 2s }, group => {
    group.change("POST /plays", add_play)
    group.change("PUT /plays/:id", replace_play)
  })
}

const max_plays = 500

// ## Reading

pub data Heading is Row { id: Int, version: Int, title: Text }
pub data Role is Json, Row { id: Int, name: Text, languages: List<Text>, change_seconds: Seconds }
pub data Scene is Row { name: Text, seconds: Seconds, role_ids: Set<Int> }
pub data Play { id: Int, version: Int, title: Text, roles: List<Role>, scenes: List<Scene> }

pub fn find(edit tx: Tx, id: Int) -> Play {
  load(edit tx, error.found(tx.find<Heading>(access.plays(), id)))
}

pub fn load(edit tx: Tx, heading: Heading) -> Play {
  id = heading.id
  roles = tx.all<Role>("select * from {access.roles()} where play_id = {id} order by position")
  scenes = tx.all<Scene>("""
    select name, seconds, array(
      select role_id from {access.appearances()}
      where appearance.play_id = scene.play_id and appearance.scene_position = scene.position
    ) as role_ids
    from {access.scenes()} where play_id = {id} order by position
    """)
  Play { id, version: heading.version, title: heading.title, roles, scenes }
}

// The play as it's performed at a stop that has this limit. A shorter interval also leaves less
// time to change costume, so whatever is said of a play at a stop has to be worked out from this.
pub fn Play.with_intervals_cut(take self, limit: Seconds?) -> Play {
  claim promises.is_performance(result, old self, limit)
  claim promises.running_seconds(result)
    == (old @scenes).sum(scene => promises.seconds_under(limit, scene))

  // No limit makes a play longer, or takes a second from what's acted.
  claim promises.running_seconds(result) <= promises.running_seconds(old self)
  claim promises.acted_seconds(result) == promises.acted_seconds(old self)

  longest = limit else return self
  for edit scene in @scenes {
    if scene.role_ids.is_empty() { scene.seconds = min(scene.seconds, longest) }
  }

  self
}

data PlayView is Json {
  id: Int,
  version: Int,
  title: Text,
  roles: List<Role>,
  scenes: List<SceneView>,
}

data SceneView is Json { name: Text, seconds: Int, roles: List<Text> }

fn Play.view(self) -> PlayView {
  scenes = @scenes.map(scene => SceneView {
    name: scene.name,
    seconds: scene.seconds,
    roles: @roles.filter(role => scene.role_ids.has(role.id)).map(role => role.name),
  })

  PlayView { id: @id, version: @version, title: @title, roles: @roles, scenes }
}

data Listing is Json, Row { id: Int, title: Text }

fn list_plays(_: AnyMember, paging: owned.Wanted<100>) -> Page<Listing> {
  db.page<Listing>(access.plays(), "id", paging.page())
}

fn show_play(_: AnyMember, edit tx: Tx, id: Int) -> PlayView { find(edit tx, id).view() }

// ## Writing

fn add_play(manager: StageManager, edit tx: Tx, new: Script) -> Created<PlayView> {
  new.check_version(none)
  appearances = new.appearances()
  kept_ids = new.kept_ids(none, [])
  plays = access.plays_to_change(manager)
  if row.required(tx.one<Int>("select count(*) from {plays}")) >= max_plays {
    fail error.conflict("The troupe has as many plays as it may.", code: "too_many_plays")
  }

  id = tx.execute_one<Int>("""
    insert into {plays} (title, title_key) values ({new.title}, {name.key(new.title)})
    on conflict (title_key) do nothing returning id
    """)
    else fail title_taken()

  role_ids = save_roles(manager, edit tx, id, new.roles, kept_ids)
  add_scenes(manager, edit tx, id, new.scenes, appearances, role_ids)
  Created(find(edit tx, id).view())
}

// An empty `forget_parts=` is refused, and isn't the same as leaving it out.
data Consent { forget_parts: RoleIds? = none }
Consent is http.Query { null_is_none = false }

fn Consent.covers(self, role_id: Int) -> Bool {
  @forget_parts is some(listed) and listed.ids.has(role_id)
}

// One or more ids between commas, as in "3,4".
data RoleIds { ids: List<Int> }

RoleIds is Shown {
  fn text(self) -> Text { @ids.map(id => "{id}").join(",") }
}

RoleIds is FromText {
  misfit = "must be one or more role ids between commas"

  fn read(text: Str) -> RoleIds? {
    var ids = List<Int>()
    for digits in text.split(',') {
      id = try digits.bytes.parse_digits(10)
      if id == 0 { return none }
      ids.push(id)
    }

    RoleIds { ids }
  }
}

fn replace_play(
  manager: StageManager,
  edit tx: Tx,
  id: Int,
  consent: Consent,
  new: Script,
) -> PlayView {
  // An edit that carries a version writes nothing unless it has read that version of the play.
  claim before db.Db.write {
    new.version is none
      or (last find(_, id) returned read and new.version == some(some(read.version)))
  }

  // A role is only deleted if the edit doesn't continue it, and then only if its id is listed or
  // after finding that nobody knows it.
  claim before delete_roles(_, _, cut) {
    any Script.kept_ids(edited, _, _) returned kept {
      identical(edited, new) and every each in cut { not kept.has(each) }
    }
  }

  claim before delete_roles(_, _, cut) {
    last known_among(_, _, cut) returned known and every each in known {
      consent.forget_parts is some(listed) and listed.ids.has(each)
    }
  }

  Play { version, roles: saved, .. } = find(edit tx, id)
  new.check_version(version)
  appearances = new.appearances()
  kept_ids = new.kept_ids(id, saved.map(role => script.SavedRole { id: role.id, name: role.name }))

  plays = access.plays_to_change(manager)
  key = name.key(new.title)
  if tx.one<Int>("select id from {plays} where title_key = {key} and id <> {id}") is not none {
    fail title_taken()
  }

  tx.execute("""
    update {plays} set version = version + 1, title = {new.title}, title_key = {key} where id = {id}
    """)
  tx.execute("delete from {access.scenes_to_change(manager)} where play_id = {id}")
  cut_roles(
    manager,
    edit tx,
    saved.map(role => role.id).filter(each => not kept_ids.has(each)),
    consent,
  )
  role_ids = save_roles(manager, edit tx, id, new.roles, kept_ids)
  add_scenes(manager, edit tx, id, new.scenes, appearances, role_ids)
  find(edit tx, id).view()
}

// A role that's renamed without its id looks like one that was cut, so this asks before it forgets
// who knows one.
fn cut_roles(manager: StageManager, edit tx: Tx, ids: [Int], consent: Consent) {
  known = known_among(manager, edit tx, ids)
  if not known.all(id => consent.covers(id)) { fail roles_are_known(known) }
  delete_roles(manager, edit tx, ids)
}

// Those of these roles that an actor has reported.
fn known_among(manager: StageManager, edit tx: Tx, ids: [Int]) -> List<Int> {
  parts = access.parts_for_manager(manager)
  tx.all<Int>("select distinct role_id from {parts} where role_id = any({ids}) order by role_id")
}

// This names even those that were listed, so that the edit can be sent again with just these ids.
fn roles_are_known(ids: [Int]) -> error.Error {
  var listed: error.Sentence = "{ids[0]}"
  for id in ids[1..] { listed = "{listed},{id}" }
  error.conflict(
    "This would cut roles that actors know. Add ?forget_parts={listed} to cut them, or send a role's id to rename it.",
    code: "role_is_known",
  )
}

// The actors' reports of these roles go with them.
fn delete_roles(manager: StageManager, edit tx: Tx, ids: [Int]) {
  tx.execute("delete from {access.roles_to_change(manager)} where id = any({ids})")
}

fn title_taken() -> error.Error {
  error.conflict("Another play has that title.", code: "title_taken")
}

// Returns each role's id.
fn save_roles(
  manager: StageManager,
  edit tx: Tx,
  play_id: Int,
  new: [script.Role],
  kept_ids: [Int?],
) -> List<Int> {
  roles = access.roles_to_change(manager)
  var ids = List<Int>()
  for position, role in new {
    if kept_ids[position] is some(id) {
      tx.execute("""
        update {roles} set position = {position}, name = {role.name},
          languages = {role.languages}::text[], change_seconds = {role.change_seconds}
        where id = {id}
        """)
      ids.push(id)
    } else {
      ids.push(row.required(tx.execute_one<Int>("""
        insert into {roles} (play_id, position, name, languages, change_seconds)
        values ({play_id}, {position}, {role.name}, {role.languages}::text[], {role.change_seconds})
        returning id
        """)))
    }
  }

  ids
}

data NewScene is Row { play_id: Int, position: Int, name: Text, seconds: Int }
data NewAppearance is Row { play_id: Int, scene_position: Int, role_id: Int }

fn add_scenes(
  manager: StageManager,
  edit tx: Tx,
  play_id: Int,
  scenes: [script.Scene],
  appearances: [Set<Size>],
  role_ids: [Int],
) {
  var new_scenes = List<NewScene>(), new_appearances = List<NewAppearance>()
  for position, scene in scenes {
    new_scenes.push(NewScene { play_id, position, name: scene.name, seconds: scene.seconds })
    for role in appearances[position] {
      new_appearances.push(NewAppearance {
        play_id,
        scene_position: position,
        role_id: role_ids[role],
      })
    }
  }

  _ = tx.insert_all(access.scenes_to_change(manager), new_scenes)
  _ = tx.insert_all(access.appearances_to_change(manager), new_appearances)
}

fn remove_play(manager: StageManager, edit tx: Tx, id: Int) {
  tx.must_change("delete from {access.plays_to_change(manager)} where id = {id}")
}
