// These tests run the whole command with its real page sizes. The rest are in scenes/, by subject.
import server/scenarios
import ./scenes/tool { csv, output }

// With these sizes, a few dozen cells make a tree of several levels, and overflow the cache.
pub fn main_with_small_pages() -> u8 { run(Sizes { leaf: 8, branch: 8, cache_pages: 6 }) }

test "init makes an even grid" with scenarios {
  scenarios.run(main, autostart: false, () => {
    expect output("init m --base-level 1 --max-level 3 --total 10") == ""
    expect output("export m") == csv(["0,0,4,1,3", "4,0,4,1,3", "0,4,4,1,2", "4,4,4,1,2"])
    expect output("status m") == "width 8\nlevels 1 to 3\ncells 4\ntotal 10\ncommits 1\n"
  })
}
