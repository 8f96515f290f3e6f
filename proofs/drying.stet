// Lemmas that rounding never puts two previews in the wrong order, or shrinks wood that hasn't
// dried.

part of drying

pub proof fn drier_shrinks_more(drying: Drying, green: [Ring], wetter: Readings, drier: Readings) {
  require drier.turned == wetter.turned, drier.later <= wetter.later

  claim nothing_grew(drying.apply(green, wetter), drying.apply(green, drier))

  larger = drying.oval(wetter)
  smaller = drying.oval(drier)
  drier_loses_more(drying, wetter, drier)
  prove every sector in 0..sectors { smaller.share_left(sector) <= larger.share_left(sector) } by {
    more_loss_leaves_less(
      larger,
      smaller,
      cosine_squared((sector - drying.bark_sector) * 360 / sectors),
    )
  }
}

proof fn drier_loses_more(drying: Drying, wetter: Readings, drier: Readings) {
  require drier.turned == wetter.turned, drier.later <= wetter.later

  claim drying.oval(drier).radial >= drying.oval(wetter).radial
  claim drying.oval(drier).tangential >= drying.oval(wetter).tangential

  prove drier.scale() >= wetter.scale()
}

proof fn more_loss_leaves_less(larger: Oval, smaller: Oval, across: Share) {
  require smaller.radial >= larger.radial, smaller.tangential >= larger.tangential

  claim smaller.ellipse_radius(across) <= larger.ellipse_radius(across)

  term_grows_with_loss(across, larger.radial, smaller.radial)
  term_grows_with_loss(1.0 - across, larger.tangential, smaller.tangential)
  low = axis_term(across, larger.radial) + axis_term(1.0 - across, larger.tangential)
  high = axis_term(across, smaller.radial) + axis_term(1.0 - across, smaller.tangential)
  prove 0.99 <= low <= high <= 35.0
  inverse_root_falls(low, high)
}

proof fn inverse_root_falls(low: F64, high: F64) {
  require 0.99 <= low <= high <= 35.0

  claim (F64(million) / high.sqrt()).round() <= (F64(million) / low.sqrt()).round()

  root_keeps_order(low, high)
  prove 0.9 <= low.sqrt() <= high.sqrt()
  prove F64(million) / high.sqrt() <= F64(million) / low.sqrt()
}

proof fn term_grows_with_loss(weight: Share, less: Loss, more: Loss) {
  require less <= more

  claim axis_term(weight, less) <= axis_term(weight, more)

  prove 0.25 <= 1.0 - more <= 1.0 - less <= 1.0
  prove 0.06 <= (1.0 - more).powi(2) <= (1.0 - less).powi(2)
}

proof fn root_keeps_order(low: F64, high: F64) {
  require 0.0 <= low <= high

  claim low.sqrt() <= high.sqrt()
}

pub proof fn no_drier_is_unchanged(drying: Drying, green: [Ring], readings: Readings) {
  require readings.later >= readings.turned or readings.later >= 30.0

  claim drying.apply(green, readings) == green

  oval = drying.oval(readings)
  dry = drying.apply(green, readings)
  prove readings.scale() == 0.0
  prove every sector in 0..sectors { oval.share_left(sector) == million } by {
    no_loss_leaves_all(oval, cosine_squared((sector - drying.bark_sector) * 360 / sectors))
  }

  prove every ring in 0..green.size {
    every sector in 0..sectors { dry[ring].radii[sector] == green[ring].radii[sector] }
  }

  prove every ring in 0..green.size { dry[ring] == green[ring] }
}

proof fn no_loss_leaves_all(oval: Oval, across: Share) {
  require oval.radial == 0.0, oval.tangential == 0.0

  claim oval.ellipse_radius(across) == million
}
