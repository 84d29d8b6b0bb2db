// The water, which glows in a note's color wherever that note is loud.
import browser
import ../course
import ../game
import ../playback
import ../rules/field { Layer, columns, rows }
import ../rules/song { Note }

// The ripples move some 700 times slower than the sound does.
const ripple_ticks_per_ms = 0.03

const half_lit_loudness = 85.0

data Color { red: F64, green: F64, blue: F64 }

const deep = Color { red: 4.0, green: 15.0, blue: 30.0 }

table glow(note: Note) -> Color {
  :low    => Color { red: 50.0, green: 125.0, blue: 235.0 }
  :middle => Color { red: 35.0, green: 190.0, blue: 165.0 }
  :high   => Color { red: 215.0, green: 75.0, blue: 160.0 }
}

live layers = if playback.lights_all_beats {
  field.blended_layers(course.puzzle.scene, game.singers.buoys, game.beats)
} else {
  field.layers(course.puzzle.scene, game.singers.buoys, playback.lit_beat, age: playback.spread)
}

pub view Water() {
  <canvas
    id="water"
    width={columns}
    height={rows}
    aria-hidden="true"
    on.mount={await ripple(element)}
  ></canvas>
}

fn ripple(canvas: HTMLCanvasElement) {
  pen = canvas.get_context("2d") else return
  loop {
    now = await Window.next_frame()
    is_still = Window.matches_media("(prefers-reduced-motion: reduce)")
    tick = if is_still { 0.0 } else { now * ripple_ticks_per_ms }
    pen.put_image_data(ImageData(pixels(@layers, tick), columns), 0, 0)
  }
}

fn pixels(layers: [Layer], tick: F64) -> List<u8> {
  var bytes = List.filled(columns * rows * 4, u8(0))
  for cell in 0..columns * rows {
    add_light(edit bytes, cell, deep, 1.0)
    bytes[cell * 4 + 3] = 255
  }

  for layer in layers {
    angle = layer.note.angle_at(tick)
    (cosine, sine, color) = (angle.cos(), angle.sin(), glow(layer.note))
    for cell in 0..columns * rows {
      share = layer.shares[cell]
      if share == 0.0 { continue }
      height = layer.cosines[cell] * cosine + layer.sines[cell] * sine
      level = (0.8 * layer.loudness(cell) + 0.2 * height) / half_lit_loudness
      add_light(edit bytes, cell, color, share * level * level / (1.0 + level * level))
    }
  }

  bytes
}

fn add_light(edit bytes: [u8], cell: Int, color: Color, amount: F64) {
  at = cell * 4
  bytes[at] = brighter(bytes[at], color.red * amount)
  bytes[at + 1] = brighter(bytes[at + 1], color.green * amount)
  bytes[at + 2] = brighter(bytes[at + 2], color.blue * amount)
}

fn brighter(byte: u8, light: F64) -> u8 { u8((F64(byte) + light).to_int_clamped(0, 255)) }
