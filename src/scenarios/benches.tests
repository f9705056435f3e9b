// The benches that several topics' tests start the server with.
import ../samples { lens, lit_rail, rail }
import ../setup { Setup }

pub fn telescope() -> Setup {
  rail([lens("a", 100, focal_length_um: 300), lens("b", 200, focal_length_um: 50)])
}

// The reply to `layout` while the telescope is parked.
pub const parked_reply = "ok | a=100 b=200 | image 240\n"

pub fn misleading_names() -> Setup {
  rail([lens("screen", 100, focal_length_um: 300), lens("object", 200, focal_length_um: 50)])
}

pub fn object_but_no_screen() -> Setup { Setup { ..lit_rail([lens("screen", 160)]), screen: none } }

pub const sample_bench_file: Str = embed "../../bench.json"

pub const imaging_bench_file: Str = embed "../../imaging.json"

// The reply on the imaging bench once its object has moved to 100000, and nothing else has moved.
pub const unfocused_reply = "ok | object=100000 a=300000 b=850000 screen=1900000 | image 1210000 | object-image 1316667 real upright 1.333\n"
