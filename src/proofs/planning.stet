// Lemmas about how one speed's plan is judged, and how the best is chosen.
part of planning

// The trucks ahead of this one are those that arrive before it, and perhaps some that come with it.
proof fn delivered_before(site: Site, planned: [Turn], at: Int, second: Int) {
  require 0 <= at < site.line.by_arrival.size and second <= site.line.by_arrival[at].ready_s

  spec trucks = site.line.by_arrival
  spec ahead = site.on_site_kg(planned) + trucks[..at].sum(truck => coming_kg(truck, planned))
  claim site.delivered(planned, second) <= ahead
  claim site.delivered(planned, second) == ahead
    or any truck in trucks[..at] { not truck.report.waiting and truck.ready_s >= second }

  prove trucks == trucks[..at] + trucks[at..]
}

// If the mix from the trucks ahead doesn't last until this one comes, it's the last there is.
proof fn runs_out(config: Config, site: Site, speed: Speed, at: Int, kg: Int) {
  spec planned = site.turns_at(config, speed)
  spec trucks = site.line.by_arrival
  spec rate = speed.units * config.kg_per_m.units

  require 0 <= at < trucks.size and lasts_until(trucks[..at], config, site, speed)
  require kg == site.on_site_kg(planned) + trucks[..at].sum(done => coming_kg(done, planned))
  require kg >= 0 and kg * parts_per_kg <= rate * trucks[at].ready_s

  claim lasts_for(kg * parts_per_kg / rate, config, site, speed)

  prove every second in 0..trucks[at].ready_s + 1 {
    site.delivered(planned, second) == kg
      or (site.delivered(planned, second) < kg and level(config, site, speed, second) > 0)
  } by {
    delivered_before(site, planned, at, second)
  }
}

// The trial that beats all the others has the pace that the rules ask for.
proof fn unbeaten_is_best(best: Trial, config: Config, site: Site, top: Speed) {
  require is_best_between(best, config, site, config.min_m_per_min.units, top.units)
  claim is_best_up_to(best.pace(), config, site, top)
}
