// A drawing of a shirt, with its artwork or else its name on the chest.
import ../../share/details { Color }
import ../../src/runs { ShownRun }

const outline = "M70 14 Q100 32 130 14 L160 25 Q166 28 170 34 L194 70 L166 87 L153 69 L155 182 Q100 190 45 182 L47 69 L34 87 L6 70 L30 34 Q34 28 40 25 Z"

pub view RunShirt(run: ShownRun) {
  <ShirtPicture
    title={run.details.design.title}
    color={run.details.design.color}
    artwork={artwork_of(run)}
  />
}

pub fn artwork_of(run: ShownRun) -> Url? {
  address: Url = "/artwork/{run.id}?version={try run.artwork_version}"
  address
}

pub view ShirtPicture(title: Str, color: Color, artwork: Url? = none) {
  <div class="shirt" role="img" aria-label="{color.label} shirt" style.color={color.cloth}>
    <svg viewBox="0 0 200 200">
      <path class="cloth" d="M70 14 Q100 20 130 14 L100 44 Z"/>
      <path class="cloth" d={outline}/>
      <path class="shade" d="M70 14 Q100 20 130 14 Q124 38 100 38 Q76 38 70 14 Z"/>
      <path
        class="seam"
        d="M65 16 Q72 43 100 43 Q128 43 135 16 M47 69 Q48 45 40 25 M153 69 Q152 45 160 25"
      />
      <path class="seam" d="M9 65 L37 82 M191 65 L163 82 M45 176 Q100 184 155 176"/>
    </svg>
    <div class="print" class.long={title.char_count() > 28} style.color={color.ink}>
      if artwork is some(address) { <img src={address} alt=""/> } else { "{title}" }
    </div>
  </div>
}
