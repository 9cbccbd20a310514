// A pose as an instant photo, with its caption on the border.
import browser
import ../rules/poses { Pose }
import ../rules/stage { point }
import ./portrait
import ./shapes { new_canvas, pen_of, write }

const side = 1200
const border = 40
const foot = 170

// A PNG, or none if the browser can't make one.
pub fn develop(pose: Pose) -> File? {
  claim write.calls.size == 1
  claim before write(_, text, _, _) { text == inscription(pose) }

  picture = new_canvas(side, side)
  portrait.paint_still(picture, pose.scene, side)

  card = new_canvas(side + 2 * border, border + side + foot)
  pen = pen_of(card)
  pen.fill_style = "#fffcf5"
  pen.fill_rect(0, 0, card.width, card.height)
  pen.draw_image(picture, border, border)

  pen.fill_style = "#2b1d19"
  pen.font = "italic 56px Palatino, Georgia, serif"
  pen.text_align = :center
  pen.text_baseline = :middle
  write(pen, inscription(pose), point(F64(card.width / 2), border + side + foot / 2), side)

  name = "gerald-{pose.mood().label.lower_ascii()}.png"
  png = try await card.blob("image/png")
  File([png], name, type: "image/png")
}

fn inscription(pose: Pose) -> Text {
  claim if pose.caption.is_blank() {
    result == "“{pose.mood().remark}”"
  } else {
    result == "“{pose.caption.trim()}”"
  }

  "“{pose.words()}”"
}
