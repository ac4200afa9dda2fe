// Reads the lists in a reply, and gives each item as a short line to compare with.
import json { Json }
import server/scenarios { Reply }
import ./model { Broken, Conflict, Field, Reader, Step }

pub fn list_in<T: Json + Owned>(reply: Reply, name: Str) -> List<T> {
  json.decode<List<T>>(reply.json_at(name))
}

pub fn breaks_in(reply: Reply, name: Str = "breaks") -> List<Text> {
  list_in<Broken>(reply, name).map(line_for)
}

// As in "billing 1 fax not_sent", followed by " by 2" if the break names the producer's version.
fn line_for(found: Broken) -> Text {
  blamed = if found.producer_version is some(version) { " by {version}" } else { "" }
  "{found.consumer} {found.version} {found.field} {found.problem}{blamed}"
}

pub fn conflicts_in(plan: Reply) -> List<Text> {
  list_in<Conflict>(plan, "conflicts")
    .map(each => "{each.step} before {each.before}: {line_for(each.breaks)}")
}

pub fn order_in(plan: Reply) -> List<Text> {
  list_in<Step>(plan, "order").map(step => "{step.service} {json.encode(step.version)}")
}

pub fn readers_in(reply: Reply) -> List<Text> {
  list_in<Reader>(reply, "readers").map(reader => "{reader.consumer} {reader.version}")
}

pub fn unused_in(reply: Reply) -> List<Text> { list_in<Field>(reply, "unused").map(id => id.field) }
