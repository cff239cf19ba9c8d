// The setting of most scenes: Ann wrote an original, and Bo has a version of it.
import json
import server/scenarios { Reply, TestClient }
import ./helpers { add_account, add_recipe, admin, borrow, mark_read, text_of }

// `original` and `version` are paths.
pub data Kitchen { ann: TestClient, bo: TestClient, original: Text, version: Text }

pub fn Kitchen.new(recipe: Str, bos_changes: Str = `{}`) -> Kitchen {
  (ann, bo) = (add_account("Ann"), add_account("Bo"))
  original = add_recipe(ann, recipe)
  Kitchen { ann, bo, original, version: borrow(bo, original, bos_changes) }
}

// ## Changing it
// Each of these has to be accepted. To test a refusal, use the client itself.

pub fn Kitchen.ann_sends(self, patch: Str) {
  expect @ann.patch(@original, patch).status() == 200 and @read().status() == 200
}

pub fn Kitchen.bo_sends(self, patch: Str) {
  reply = @bo.patch(@version, patch)
  expect reply.status() == 200 and @read().body == reply.body
}

pub fn Kitchen.ann_deletes(self) { expect @ann.delete(@original).status() == 204 }
pub fn Kitchen.hide(self) { expect admin().put("{@original}/hidden", "").status() == 204 }
pub fn Kitchen.show(self) { expect admin().delete("{@original}/hidden").status() == 204 }

// ## What Bo sees

pub fn Kitchen.read(self) -> Reply { @bo.get(@version) }
pub fn Kitchen.text(self) -> List<Text> { text_of(@read()) }

// His steps as they're written, as in "Mix, Bake".
pub fn Kitchen.steps(self) -> Text {
  doc = json.parse(@read().body)
  doc.at("steps").items().map(each => each.at("text").text()).join(", ")
}

pub fn Kitchen.news(self) -> Reply { @bo.get("{@version}/news") }
pub fn Kitchen.bo_marks(self, sent: List<Text>) -> Reply { mark_read(@bo, @version, sent) }
