test screen {
  [1.0, -2.0], 3.0, 0.5            => :accepted
  [], 0.0, 5e-324                  => :accepted
  [1e290], -1e290, 1.0             => :accepted
  [1e308], 0.0, 1e-40              => :accepted
  [1.0], 1.0, 0.0                  => :weightless
  [1.0], 1.0, -0.0                 => :weightless
  [1.0, F64.nan()], 1.0, 1.0       => :rejected(:not_finite)
  [1.0], -F64.infinity(), 1.0      => :rejected(:not_finite)
  [1.0], 1.0, F64.infinity()       => :rejected(:not_finite)
  [F64.nan()], 1.0, 0.0            => :rejected(:not_finite)
  [1.0], 1.0, -1.0                 => :rejected(:negative_weight)
  [1.0, F64.max_value()], 1.0, 1.0 => :rejected(:too_large)
  [1.0], -1e200, 1e200             => :rejected(:too_large)
}
