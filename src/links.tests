// Whether the link at sub/link leads out of /work/runs, if it has this target.
fn leads_out(target: Str) -> Bool {
  targets: List<(Text, Text)> = [("sub/link", Text(target)), ("sub/top", ".."), ("deep", "sub/a/b")]
  Links { targets: Map.of_pairs(targets), full_paths: ["/work/runs"] }.leads_out("sub/link")
}

test "a link that stays in the folder, or goes in a circle, doesn't lead out" {
  expect not leads_out(each(".", "..", "../r.xml", "a//b/../../..", "top/sub", "link", "..a"))
  expect not leads_out(each("/work/runs", "/work/./runs/sub/.."))
}

test "a link leads out if any step does, even if it comes back" {
  expect leads_out(each("../..", "../../runs/r.xml", "./a/../../.."))
  expect leads_out(each("/", "/work", "/work/runs2", "/work/runs/../runs"))
}

test "a step up from another link starts where that one leads" {
  expect leads_out("top/..")
  expect not leads_out("../deep/../../..")
}
