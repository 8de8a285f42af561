import keys
import tasks
import server/scenarios
import ./scene { count_all, department, hire_crew, is_refused, server_keys, with_server }

with scenarios
with Keys, keys.KeyChecks = server_keys()

test "the departments to recount are those over the tolerance, by how many units they're out" {
  with_server(() => {
    crew = hire_crew()
    path = crew.begin([department("A", 1, 1), department("B", 2, 1), department("C", 5, 1)])
    count_all(crew.ann, path, "A", 1, 120)
    count_all(crew.ann, path, "B", 2, 102)
    count_all(crew.ann, path, "C", 5, 95)
    expect crew.sue.get("{path}/departments-to-recount").int_at("items.size") == 0

    crew.audit(path, 100)
    listed = crew.sue.get("{path}/departments-to-recount")
    expect listed.int_at("items.size") == 2
    expect listed.text_at("items.0.name") == "C" and listed.text_at("items.1.name") == "A"
    expect is_refused(crew.sue.post("{path}/departments/2/restart", ""), "no_recount_needed")
  })
}

test "a restarted department needs every shelf counted again, and a new sample" {
  with_server(() => {
    crew = hire_crew()
    path = crew.begin([department("A", 3, 2), department("B", 1, 1)])
    count_all(crew.ann, path, "A", 3, 150)
    count_all(crew.ann, path, "B", 1, 100)
    expect is_refused(crew.sue.post("{path}/departments/1/restart", ""), "no_recount_needed")
    crew.audit(path, 100)
    expect is_refused(crew.accept(path), "over_tolerance")

    other = crew.begin([department("A", 1, 1)])
    expect crew.sue.post("{other}/departments/1/restart", "").status() == 404
    expect crew.ann.post("{path}/departments/1/restart", "").status() == 403
    statuses = tasks.map_index(2, _ => crew.sue.post("{path}/departments/1/restart", "").status())
    expect statuses.sorted() == [204, 409]
    expect crew.labels(path, "to_count") == ["A1", "A2", "A3"]
    expect is_refused(crew.recount(path, "A1", "random", 100), "not_counted")
    expect is_refused(crew.accept(path), "uncounted_shelves")

    count_all(crew.ann, path, "A", 3, 101)
    expect crew.labels(path, "to_recount").size == 2
    expect is_refused(crew.accept(path), "short_sample")
    crew.audit(path, 100)
    expect crew.accept(path).status() == 204
    summary = crew.client.get("{path}/summary")
    expect summary.json_at("estimate") == `{"error_units":3,"error_percent":0.75}`
    expect summary.int_at("counted_units") == 403 and summary.int_at("corrected_units") == 401
  })
}
