// The parts of the map that never move. They're only drawn again when the view changes.
import gpu
import graphics { Extent, RenderPass, Sampler, Texture }
import shading { Camera2d, transparent }
import ../city/city { City }
import ./blocks { Fixture }
import ./ground
import ./roads { Roadway }
import ./sight { Sight }

pub type Scenery {
  fixtures: gpu.Buffer<Fixture>,
  roadways: gpu.Buffer<Roadway>,
  latest: (Camera2d, Texture)? = none,
}

pub fn Scenery.new(city: City) -> Scenery {
  Scenery {
    fixtures: gpu.Buffer.of(blocks.fixtures(city)),
    roadways: gpu.Buffer.of(roads.roadways(city)),
  }
}

// A premultiplied picture of the land, which is clear where there's water.
pub fn Scenery.seen_through(
  edit self,
  camera: Camera2d,
  width: Extent,
  height: Extent,
  sight: Sight,
) -> Texture {
  if @latest is some((seen, texture)) and (texture.width, texture.height) == (width, height) {
    if seen != camera {
      texture.redraw(transparent, (edit pass) => @draw(edit pass, camera, sight))
    }

    @latest = (camera, texture)
    return texture
  }

  texture = graphics.create_texture_by_drawing(
    width,
    height,
    transparent,
    (edit pass) => @draw(edit pass, camera, sight),
    sampler: Sampler { repeats: false, mipmaps: false },
  )

  @latest = (camera, texture)
  texture
}

fn Scenery.draw(self, edit pass: RenderPass, camera: Camera2d, sight: Sight) {
  pass.camera = camera
  pass.fill_with_alpha(:alpha, pixel => ground.land_at(pixel.position_2d(), sight))
  blocks.draw(edit pass, @fixtures, sight)
  roads.draw(edit pass, @roadways, sight)
}
