// How much may be stored or sent. test/full-size fills the larger quotas.
import tasks
import ../main
import ./catalog { with_catalog }
import ./requests { add_account, add_replacement }

with main

test "editors who publish at once can't pass a quota together" {
  with_catalog([], () => {
    ed = add_account("ed", "editor").client
    statuses =
      tasks.map_index(7, _ => add_replacement(ed, "1 cup milk", "1 cup buttermilk").status())
    expect statuses.sorted() == [201, 201, 201, 201, 201, 409, 409]
  })
}
