// All that's worked out about a scene. The report and the pictures only present it.
import ./geometry { Pose }
import ./hull { Side }
import ./mass { Loading }
import ./rest
import ./scene { Scene }
import ./stability { Curve }

pub data Study { scene: Scene, loading: Loading, at_rest: Pose, curves: List<Curve> }

pub fn Study.new(take scene: Scene) -> Study {
  hull = scene.ship.hull
  loading = Loading.of(scene.ship.fixed_parts())
  at_rest = rest.settle(hull, loading)
  curves = Side.all.map(side => Curve(hull, loading, side))
  Study { scene, loading, at_rest, curves }
}
