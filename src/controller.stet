// The wireless controller's HTTP API, which README.md describes.
import json { Json, RawJson }
import web
import ./airspace { Listing, Reading, Retune }
import ./site { Channel, PointId, Site }

pub type Controller { api: web.Client }

pub fn Controller.new(take api: web.Client) -> Controller {
  Controller { api: web.Client { ..api, timeout: 10s } }
}

// Unlike a Reading's, these fields have no defaults, so a reply can't vouch for a point by
// omission.
data Status is Json {
  channel: Channel,
  next_channel: Channel?,
  is_serving: Bool,
  devices: Size,
  revision: Int,
}

type RawObject = RawJson where it.text().starts_with("\{"), "must be an object"

// The entries are left unread, so that one can't spoil the rest. A Map would refuse the whole reply
// for one name that's repeated.
data Statuses is Json { points: RawObject }
data NudgeBody is Json { point: Text, toward: List<Text> }
data RetuneBody is Json { point: Text, channel: Channel, revision: Int }
data CancelBody is Json { point: Text, revision: Int }

data Member { name: Text, value: RawJson }

// An object's members, with any that repeat a name. Other values have none.
fn members_of(value: RawJson) -> List<Member> {
  options = json.Options { max_depth: 1, keep_deeper_raw: true, allow_duplicates: true }
  {
    doc = json.parse_with(value.text(), options)
    members = doc.root().as_object() else return []
    members.map(member => Member { name: member.name, value: member.value.raw() })
  } catch e {
    panic("a RawJson always parses: {e}")
  }
}

spec fn says(entry: Member, reading: Reading) -> Bool {
  json.means(json.unmarked(entry.value.text()), Status {
    channel: reading.channel,
    next_channel: reading.next_channel,
    is_serving: reading.is_serving,
    devices: reading.devices,
    revision: reading.revision,
  })
}

spec fn is_listing_of(listing: Listing, entries: [Member]) -> Bool {
  match listing {
    :sound(reading) => entries is [entry] and says(entry, reading)
    :bad(_, _) => entries.size > 1
      or (entries is [entry] and every reading: Reading { not says(entry, reading) })
    :unlisted => entries.is_empty()
  }
}

// Returns a listing for each of the hotel's points.
pub fn Controller.survey(self, hotel: Site) -> List<Listing> {
  // **Only its own entry.** A point's listing goes by the entries under its name, and no entry
  // fails the survey.
  claim if web.Client.get_json<Statuses> returned _ { succeeds }
  claim if succeeds {
    result.size == hotel.points.size and any web.Client.get_json<Statuses>(_, _) returned reply {
      any members_of(object) returned entries {
        identical(object, reply.points) and every id, point in hotel.points {
          is_listing_of(result[id], entries.filter(entry => entry.name == point.name))
        }
      }
    }
  }

  statuses = @api.get_json<Statuses>("/points")
  by_name = members_of(statuses.points).group_by(entry => copy entry.name)
  hotel.points.map(point => {
    entries = by_name.get(point.name) else return Listing.unlisted
    listing_of(entries)
  })
}

fn listing_of(entries: [Member]) -> Listing {
  require not entries.is_empty()
  claim is_listing_of(result, entries)

  [entry] = entries else return :bad("it appears more than once", entries.flat_map(named_channels))
  status = json.decode<Status>(entry.value.text()) catch e {
    subject: Str = if e.path.is_empty() { "it" } else { e.path }
    return :bad("{subject} {e.reason}", named_channels(entry))
  }

  :sound(Reading {
    channel: status.channel,
    next_channel: status.next_channel,
    is_serving: status.is_serving,
    devices: status.devices,
    revision: status.revision,
  })
}

fn named_channels(entry: Member) -> List<Channel> {
  members_of(entry.value)
    .filter(field => field.name is "channel" | "next_channel")
    .filter_map(field => json.try_decode<Channel>(field.value.text()))
}

pub fn Controller.nudge(self, hotel: Site, point: PointId, toward: [PointId]) {
  claim if succeeds { web.Client.post returned _ }
  claim before Controller.post<NudgeBody>(_, _, sent) {
    hotel.points.get(point)?.name == sent.point
      and sent.toward.size == toward.size
      and every at, other in toward { hotel.points.get(other)?.name == sent.toward[at] }
  }

  body = NudgeBody {
    point: hotel.points[point].name,
    toward: toward.map(other => copy hotel.points[other].name),
  }

  @post("/nudge", body)
}

pub fn Controller.retune(self, hotel: Site, retune: Retune) {
  claim before Controller.post<RetuneBody>(_, _, sent) {
    hotel.points.get(retune.point)?.name == sent.point
      and sent.channel == retune.move.to
      and sent.revision == retune.move.revision
  }

  body = RetuneBody {
    point: hotel.points[retune.point].name,
    channel: retune.move.to,
    revision: retune.move.revision,
  }

  @post("/retune", body)
}

pub fn Controller.cancel(self, hotel: Site, point: PointId, revision: Int) {
  body = CancelBody { point: hotel.points[point].name, revision }
  @post("/cancel", body)
}

fn Controller.post<T: Json>(self, path: Url, body: T) {
  _ = @api.post(path, :json(json.encode(body)))
}
