import browser
import ./paint/looks { Look }
import ./paint/shapes
import ./paint/sitter
import ./rules/grooves
import ./rules/reading

view Page() {
  <canvas
    width="800"
    height="800"
    role="img"
    aria-label="A face"
    on.mount={sitter.paint(shapes.pen_of(element), Look.of(reading.of(grooves.seats)))}
  ></canvas>
}
