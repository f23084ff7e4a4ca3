expect Limits.checked(2) == Limits { min: 2 }
expect Limits.checked(0, 0) == Limits { min: 0, max: 0 }
expect Limits.checked(-1) is none
expect Limits.checked(3, 2) is none
