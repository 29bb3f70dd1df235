// Draws a coat of arms.
import ../../share/design { Color, Design, Pattern }
import ./artwork
import ./wording

// Every shield is clipped to this one outline, so the layout draws it once.
pub view ShieldClip() {
  <svg class="shield-clip" aria-hidden="true">
    <clipPath id="shield-clip"><path d={artwork.shield_outline}/></clipPath>
  </svg>
}

pub view Shield(design: Design, ...svg) {
  live arrangement = artwork.arrange(design.count)

  <svg class="shield" viewBox="0 0 100 120" role="img" aria-label={wording.describe(design)} ...>
    <Background color={design.background} pattern={design.pattern}/>
    for i, center in @arrangement.centers key i {
      <path
        class="emblem"
        d={artwork.outline(design.emblem)}
        fill={artwork.paint(design.emblem_color)}
        transform="translate({center.0} {center.1}) scale({@arrangement.scale})"
      />
    }
  </svg>
}

// This goes inside an svg of a shield's size.
pub view Background(color: Color, pattern: Pattern) {
  <path class="ground" d={artwork.shield_outline} fill={artwork.paint(color)}/>
  <path class="shaded" d={artwork.shaded_part(pattern)} fill={artwork.shade(color)}/>
  <path class="edge" d={artwork.shield_outline}/>
}

// A small shield with a name beside it, as a list or a table shows one.
pub view NamedShield(design: Design, children: view()) {
  <div class="named-shield">
    <Shield design={design}/>
    <div><strong>children()</strong> <small>{wording.describe(design)}</small></div>
  </div>
}

// A large shield, with its design in words.
pub view Portrait(design: Design) {
  <figure class="portrait">
    <Shield design={design}/>
    <figcaption>
      <strong>{wording.describe(design)}</strong>
      <span class="blazon">{wording.blazon(design)}</span>
    </figcaption>
  </figure>
}
