// The routes by which stewards keep the survey.
import json { Json }
import server/http { Request, Response, SignedIn, Staff }
import server/verbs { Verbs }
import ./id { Id }
import ./polygon { Outline, Polygon }
import ./state { database }
import ./survey { District, Name }

pub fn add_routes(edit router: http.Router<Text>) {
  router.read("GET /districts", list_districts)
  router.write("PUT /districts/:id", put_district)
}

data DistrictReply { id: Text, name: Text, boundary: Outline }
data DistrictList is Json { districts: List<DistrictReply> }

fn list_districts(_: SignedIn<Text>, request: Request) -> DistrictList {
  database.read(request, state => {
    districts = state.survey.districts.all().to_list().map(((id, district)) => {
      DistrictReply { id, name: district.name, boundary: district.boundary.outline() }
    })

    DistrictList { districts }
  })
}

data NewDistrict is Json { name: Name, boundary: Outline }

fn put_district(steward: Staff<Text>, request: Request, id: Id, new: NewDistrict) -> Response {
  district = District { name: new.name, boundary: Polygon(new.boundary) }
  database.write(request, steward, (state, _) => {
    state.survey.put_district(id, district)
    http.empty(204)
  })
}
