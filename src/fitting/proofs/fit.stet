// Why the median that the fit works out is the median of the usable tests.
part of fit

proof fn screening_keeps_the_usable(
  gate: Gate,
  band: Band,
  regime: Regime,
  all: [Measurement],
  screened: [Outcome],
) {
  require screened.size == all.size
  require every i, outcome in screened {
    (outcome.regime == regime and outcome.verdict is :used(_))
        == is_usable(gate, band, regime, all[i])
      and if outcome.verdict is :used(own) { identical(own, own_coefficient(gate, band, all[i])) }
  }

  claim identical(coefficients_in(regime, screened), usable_coefficients(gate, band, regime, all))

  if all.size > 0 {
    screening_keeps_the_usable(gate, band, regime, all[..all.size - 1], screened[..all.size - 1])
  }
}
