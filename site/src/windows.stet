// The shape of desk that suits the window. The queries are taken from app.css as the page is built,
// so that the desk and the styles around it always agree.
import ./views/layout { Shape }

const styles: Str = embed "app.css"
const tall_window = query_for(:tall)
const short_window = query_for(:short)
const low_window = query_for(:low)

fn query_for(shape: Shape) -> Text {
  rule = styles.cut_text("@media /* {shape.name} */").1 else panic("app.css has no such query")
  rule.cut('{').0.trim()
}

pub var desk_shape = shape_for_window()

// The last one in app.css that matches wins, as it does there.
fn shape_for_window() -> Shape {
  if Window.matches_media(low_window) { return :low }
  if Window.matches_media(short_window) { return :short }
  if Window.matches_media(tall_window) { :tall } else { :wide }
}

task follow_window {
  loop {
    await Window.wait_for(["resize"])
    @desk_shape = shape_for_window()
  }
}
