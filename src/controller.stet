// The wireless controller's HTTP API, which README.md describes.
import error
import json { Json }
import web
import ./airspace { Reading, Retune }
import ./site { Channel, PointId, Site }

pub type Controller { api: web.Client }

pub fn Controller.new(take api: web.Client) -> Controller {
  Controller { api: web.Client { ..api, timeout: 10s } }
}

// Unlike a Reading's, these fields have no defaults, so a reply can't vouch for a point by
// omission.
data Status is Json {
  channel: Channel,
  next_channel: Channel?,
  is_serving: Bool,
  devices: Size,
  revision: Int,
}

data Statuses is Json { points: Map<Text, Status> }
data NudgeBody is Json { point: Text, toward: List<Text> }
data RetuneBody is Json { point: Text, channel: Channel, revision: Int }
data CancelBody is Json { point: Text, revision: Int }

// Returns a reading for each of the hotel's points, or none for one that isn't listed.
pub fn Controller.survey(self, hotel: Site) -> List<Reading?> {
  statuses = @api.get_json<Statuses>("/points")
  hotel.points.map(point => statuses.points.get(point.name).map(status => Reading {
    channel: status.channel,
    next_channel: status.next_channel,
    is_serving: status.is_serving,
    devices: status.devices,
    revision: status.revision,
  }))
}

pub fn Controller.nudge(self, hotel: Site, point: PointId, toward: [PointId]) {
  body = NudgeBody {
    point: hotel.points[point].name,
    toward: toward.map(other => copy hotel.points[other].name),
  }

  _ = @api.post("/nudge", :json(json.encode(body)))
}

pub fn Controller.retune(self, hotel: Site, retune: Retune) {
  body = RetuneBody {
    point: hotel.points[retune.point].name,
    channel: retune.move.to,
    revision: retune.move.revision,
  }

  _ = @api.post("/retune", :json(json.encode(body)))
}

pub fn Controller.cancel(self, hotel: Site, point: PointId, revision: Int) {
  body = CancelBody { point: hotel.points[point].name, revision }
  _ = @api.post("/cancel", :json(json.encode(body)))
}
