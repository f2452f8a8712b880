// How far rounding to F32 can move a window's score.

part of model

pub proof fn score_is_near_the_formula(pair: Pair, left: Int, top: Int) {
  require pair.has_window(left, top)

  claim (F64(pair.window_score(left, top)) - pair.window_terms(left, top).formula()).abs() <= 1e-6

  terms_are_bounded(pair, left, top)
  rounding_is_small(pair.window_terms(left, top))
}

pub proof fn score_is_at_most_the_similarity(pair: Pair, left: Int, top: Int) {
  require pair.has_window(left, top)

  spec terms = pair.window_terms(left, top)

  claim F64(pair.window_score(left, top)) <= F64(terms.rounded_similarity())
  claim (F64(terms.rounded_similarity()) - terms.similarity()).abs() <= 1e-6

  terms_are_bounded(pair, left, top)
  score_is_the_lesser(terms)
  similarity_rounds_well(terms)
}

proof fn rounding_is_small(terms: Terms) {
  require terms.are_possible()

  claim (F64(terms.score()) - terms.formula()).abs() <= 1e-6

  similarity_rounds_well(terms)
  ceiling_rounds_well(terms)
  lesser_is_near(
    F64(terms.score()),
    F64(terms.rounded_similarity()),
    F64(terms.rounded_ceiling()),
    terms.similarity(),
    terms.ceiling(),
  )
}

proof fn lesser_is_near(lesser: F64, a: F64, b: F64, exact_a: F64, exact_b: F64) {
  require -2.0 <= lesser <= 2.0, -2.0 <= a <= 2.0, -2.0 <= b <= 2.0
  require -1.0 <= exact_a <= 1.0, -1.0 <= exact_b <= 1.0
  require lesser <= a, lesser <= b, lesser == a or lesser == b
  require (a - exact_a).abs() <= 9.9e-7, (b - exact_b).abs() <= 9.9e-7

  claim (lesser - min(exact_a, exact_b)).abs() <= 1e-6
}

proof fn score_is_the_lesser(terms: Terms) {
  require terms.are_possible()

  claim terms.score() <= terms.rounded_similarity(), terms.score() <= terms.rounded_ceiling()
  claim terms.score() == terms.rounded_similarity() or terms.score() == terms.rounded_ceiling()
}

proof fn ceiling_rounds_well(terms: Terms) {
  require terms.are_possible()

  claim (F64(terms.rounded_ceiling()) - terms.ceiling()).abs() <= 9.9e-7
  claim 0.0 <= terms.ceiling() <= 1.0, -2.0 <= terms.rounded_ceiling() <= 2.0
}

// The four factors of a window's similarity, as F32s.
spec data Factors { brightness: F32, best_brightness: F32, structure: F32, best_structure: F32 }

spec fn Terms.factors(self) -> Factors {
  opaque

  require @are_possible()

  c1 = F32(3600.0 * F64(@scale))
  c2 = F32((0.03 * 255.0) * (0.03 * 255.0) * F64(@scale))
  Factors {
    brightness: c1,
    best_brightness: F32(@squared_shift) + c1,
    structure: F32(@covariances) + c2,
    best_structure: F32(@variances) + c2,
  }
}

spec fn Factors.similarity(self) -> F32 {
  (@brightness * @structure) / (@best_brightness * @best_structure)
}

spec fn Factors.are_possible(self) -> Bool {
  6.0 <= @brightness <= @best_brightness <= 1e9
    and 58.0 <= @best_structure <= 2e8
    and -@best_structure <= @structure <= @best_structure
}

proof fn factors_are_possible(terms: Terms) {
  require terms.are_possible()

  spec factors = terms.factors()

  claim identical(terms.rounded_similarity(), factors.similarity()), factors.are_possible()
  claim if terms.squared_shift == 0 { factors.brightness == factors.best_brightness }
  claim if terms.structure_gap() == 0 { factors.structure == factors.best_structure }
}

// If either ratio is at most `limit`, so is the similarity, but for three roundings.
proof fn product_is_below(factors: Factors, limit: F64) {
  require factors.are_possible(), 0.5 <= limit <= 1.0
  require F64(factors.brightness) <= F64(factors.best_brightness) * limit
    or F64(factors.structure) <= F64(factors.best_structure) * limit

  claim F64(factors.similarity()) <= limit + 2e-7
}

proof fn similarity_rounds_well(terms: Terms) {
  require terms.are_possible()

  claim (F64(terms.rounded_similarity()) - terms.similarity()).abs() <= 9.9e-7
  claim -1.0 <= terms.similarity() <= 1.0, -2.0 <= terms.rounded_similarity() <= 2.0

  factors = terms.factors()
  (c1, c2) = (3600.0 * F64(terms.scale), 58.5225 * F64(terms.scale))
  (brightness, best_brightness) = (c1, F64(terms.squared_shift) + c1)
  (structure, best_structure) = (F64(terms.covariances) + c2, F64(terms.variances) + c2)
  factors_are_possible(terms)
  rounded_factors(terms)
  rounded_product(factors)
  rounded_ratio(F64(factors.brightness), F64(factors.best_brightness), brightness, best_brightness)
  rounded_ratio(F64(factors.structure), F64(factors.best_structure), structure, best_structure)
  errors_add(
    F64(factors.brightness) / F64(factors.best_brightness),
    F64(factors.structure) / F64(factors.best_structure),
    brightness / best_brightness,
    structure / best_structure,
  )
}

spec fn is_near(rounded: F64, exact: F64, size: F64) -> Bool {
  (rounded - exact).abs() <= 1.3e-7 * size
}

proof fn rounded_factors(terms: Terms) {
  require terms.are_possible()

  spec factors = terms.factors()
  spec (c1, c2) = (3600.0 * F64(terms.scale), 58.5225 * F64(terms.scale))
  spec (best_brightness, best_structure) =
    (F64(terms.squared_shift) + c1, F64(terms.variances) + c2)

  claim is_near(F64(factors.brightness), c1, best_brightness)
  claim is_near(F64(factors.best_brightness), best_brightness, best_brightness)
  claim is_near(F64(factors.structure), F64(terms.covariances) + c2, best_structure)
  claim is_near(F64(factors.best_structure), best_structure, best_structure)

  unfold terms.factors()
  cases terms.covariances >= 0, factors.structure >= 0.0
}

proof fn rounded_product(factors: Factors) {
  require factors.are_possible()

  spec brightness = F64(factors.brightness) / F64(factors.best_brightness)
  spec structure = F64(factors.structure) / F64(factors.best_structure)

  claim (F64(factors.similarity()) - brightness * structure).abs() <= 2.5e-7

  cases factors.structure >= 0.0
}

proof fn rounded_ratio(part: F64, whole: F64, exact_part: F64, exact_whole: F64) {
  require 6.0 <= exact_whole <= 1e9, -exact_whole <= exact_part <= exact_whole
  require is_near(part, exact_part, exact_whole), is_near(whole, exact_whole, exact_whole)

  claim (part / whole - exact_part / exact_whole).abs() <= 3e-7
  claim -1.0 <= exact_part / exact_whole <= 1.0
}

proof fn errors_add(a: F64, b: F64, exact_a: F64, exact_b: F64) {
  require 0.0 <= exact_a <= 1.0, -1.0 <= exact_b <= 1.0
  require (a - exact_a).abs() <= 3e-7, (b - exact_b).abs() <= 3e-7

  claim (a * b - exact_a * exact_b).abs() <= 7e-7
}
