// The wireless controller's HTTP API, which README.md describes.
import error
import json { Json }
import web
import ./airspace { Reading, Retune }
import ./site { Channel, PointId, Site }

pub type Controller { api: web.Client }

pub fn Controller.new(take api: web.Client) -> Controller {
  Controller { api: web.Client { ..api, timeout: 10s } }
}

// Unlike a Reading's, these fields have no defaults, so a reply can't vouch for a point by
// omission.
data Status is Json {
  channel: Channel,
  next_channel: Channel?,
  is_serving: Bool,
  devices: Size,
  revision: Int,
}

data Statuses is Json { points: Map<Text, Status> }
data NudgeBody is Json { point: Text, toward: List<Text> }
data RetuneBody is Json { point: Text, channel: Channel, revision: Int }
data CancelBody is Json { point: Text, revision: Int }

spec fn is_reading_of(reading: Reading?, status: Status?) -> Bool {
  said = status else return reading is none
  reading is some(kept)
    and (kept.channel, kept.next_channel, kept.is_serving, kept.devices, kept.revision)
      == (said.channel, said.next_channel, said.is_serving, said.devices, said.revision)
}

// Returns a reading for each of the hotel's points, or none for one that isn't listed.
pub fn Controller.survey(self, hotel: Site) -> List<Reading?> {
  claim if succeeds {
    result.size == hotel.points.size and any web.Client.get_json<Statuses>(_, _) returned reply {
      every id, point in hotel.points { is_reading_of(result[id], reply.points.get(point.name)) }
    }
  }

  statuses = @api.get_json<Statuses>("/points")
  hotel.points.map(point => statuses.points.get(point.name).map(status => Reading {
    channel: status.channel,
    next_channel: status.next_channel,
    is_serving: status.is_serving,
    devices: status.devices,
    revision: status.revision,
  }))
}

pub fn Controller.nudge(self, hotel: Site, point: PointId, toward: [PointId]) {
  claim if succeeds { web.Client.post returned _ }
  claim before Controller.post<NudgeBody>(_, _, sent) {
    hotel.points.get(point)?.name == sent.point
      and sent.toward.size == toward.size
      and every at, other in toward { hotel.points.get(other)?.name == sent.toward[at] }
  }

  body = NudgeBody {
    point: hotel.points[point].name,
    toward: toward.map(other => copy hotel.points[other].name),
  }

  @post("/nudge", body)
}

pub fn Controller.retune(self, hotel: Site, retune: Retune) {
  claim before Controller.post<RetuneBody>(_, _, sent) {
    hotel.points.get(retune.point)?.name == sent.point
      and sent.channel == retune.move.to
      and sent.revision == retune.move.revision
  }

  body = RetuneBody {
    point: hotel.points[retune.point].name,
    channel: retune.move.to,
    revision: retune.move.revision,
  }

  @post("/retune", body)
}

pub fn Controller.cancel(self, hotel: Site, point: PointId, revision: Int) {
  body = CancelBody { point: hotel.points[point].name, revision }
  @post("/cancel", body)
}

fn Controller.post<T: Json>(self, path: Url, body: T) {
  _ = @api.post(path, :json(json.encode(body)))
}
