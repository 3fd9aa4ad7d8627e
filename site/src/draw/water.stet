// All that's behind the cut: the lamplit water, far hills, and the plain that runs back to them.
import graphics { Grid }
import shading { Rgb, Vec2, mix, noise, rgb, saturate, smoothstep, vec2 }
import ./profile { Profile }
import ./stage { Stage }

// The horizon is this far above the bed's mean level.
pub const horizon: F32 = 30

pub fn color_at(at: Vec2, profiles: Grid<Profile>, stage: Stage) -> Rgb {
  here = profile.at(profiles, at.x)
  if at.y < here.surface - 4 { return shading.black }

  beams = noise(vec2(at.x * 0.035 + stage.time * 0.05, at.y * 0.02 + stage.time * 0.12))
  lit_water = rgb(0.012, 0.042, 0.056).mix(rgb(0.04, 0.03, 0.036), stage.murk)
  distant(at, here, stage) + lit_water * (stage.lamplight(at).powi(2) * (0.45 + beams * 0.8))
}

fn distant(at: Vec2, here: Profile, stage: Stage) -> Rgb {
  height = at.y - stage.level
  far_hills = horizon + noise(vec2(at.x * 0.014, 3)) * 34 + noise(vec2(at.x * 0.07, 8)) * 5 - 8
  near_hills = horizon + noise(vec2(at.x * 0.022, 5)) * 17 + noise(vec2(at.x * 0.12, 1)) * 2 - 7
  shadow = smoothstep(1.2, -1.2, height - far_hills) * 0.2
    + smoothstep(0.6, -0.6, height - near_hills) * 0.2
  backdrop = stage.haze(at) * (1 - shadow)

  // `far` goes from 0 at the cut to 1 at the horizon.
  far = saturate((at.y - here.surface) / max(stage.level + horizon - here.surface, 1))
  if far >= 0.95 { return backdrop }
  plain(at, far, here, stage).mix(backdrop, smoothstep(-0.25, 0.9, far))
}

// The floor near the cut takes the color of whatever has just fallen on it.
fn plain(at: Vec2, far: F32, here: Profile, stage: Stage) -> Rgb {
  distance = 1 / (1 - far)
  ground = vec2((at.x - 192) * distance, distance * 130)
  lumps = noise(ground * 0.06) * 0.6 + noise(ground * 0.25) * 0.3 + noise(ground * 1.1) * 0.25
  color = here.color.mix(rgb(0.26, 0.22, 0.16), smoothstep(-0.1, 0.3, far + (lumps - 0.6) * 0.3))
  color * rgb(0.55, 0.8, 0.9) * (mix(0.25, 0.9, lumps) * (0.3 + stage.lamplight(at) * 0.7))
}
