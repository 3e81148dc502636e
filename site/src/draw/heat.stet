// The ground as a thermal camera would see it. The scale in style.css has the same colors.
import shading { Rgb, fract, smoothstep, srgb }
import ./terrain { Cell }

const coldest = srgb(0x1b1464)
const cold = srgb(0x2278d4)
const nearly_thawing = srgb(0xa8e6f0)
const just_thawed = srgb(0xffe9a0)
const warmest = srgb(0xe0381e)

// A faint line marks every second degree, and ice shows as a paler ghost.
pub fn color(cell: Cell) -> Rgb {
  frozen = nearly_thawing
    .mix(cold, smoothstep(1, -7, cell.celsius))
    .mix(coldest, smoothstep(-5, -16, cell.celsius))
  thawed = just_thawed.mix(warmest, smoothstep(-1, 6, cell.celsius))
  contour = smoothstep(0.07, 0.02, (fract(cell.celsius / 2 + 0.5) - 0.5).abs())
    * smoothstep(0.5, 1, cell.celsius.abs())
  shade = 0.8 - contour * 0.18 + smoothstep(0.42, 0.47, cell.ice) * 0.28
  frozen.mix(thawed, smoothstep(0.45, 0.55, cell.thawed)) * shade
}
