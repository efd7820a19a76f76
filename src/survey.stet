// The survey's districts.
import server/store
import ./id { Id }
import ./polygon { Polygon }

pub type Name = Text where 1 <= it.size <= 200

pub data District { name: Name, boundary: Polygon }

pub type Survey { pub readonly districts: store.Table<Text, District> = store.Table() }
pub Survey is store.Tables

pub fn Survey.new() -> Survey { Survey {} }

pub fn Survey.put_district(edit self, id: Id, take district: District) {
  @districts.put(id, district)
}

// Whether any row differs from `before`.
pub fn Survey.has_changed(self, before: Survey) -> Bool {
  not @districts.all_changes(before.districts, (_, _, _) => false)
}
