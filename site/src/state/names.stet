// The names of tracks and switches that are on show on the schematic.
import /site/src/drawing/labels { Labels }
import /site/src/drawing/stock
import ./camera
import ./document
import ./plan
import ./playback

live sites = labels.sites_of(document.yard, document.drawn, plan.legs)

live parked =
  playback.cuts.values().flat_map(cut => stock.parked_cars(document.yard, document.drawn, cut))

// Those that there's room for at this zoom.
pub live placed = Labels(@sites, @parked, camera.pixels_per_square)
