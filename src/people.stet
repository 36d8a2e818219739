// The jobs that people do.
import json { Json }
import ./catalog { Code }

pub type Role = steward | planner | category_manager | supply_manager | regional_manager

pub type Areas = Set<Code> where it.size <= 500, "may have at most 500 areas"

// `areas` are a category manager's categories, or a regional manager's regions.
pub data Job { role: Role, areas: Areas = Set() }
  where (role is :category_manager | :regional_manager) != areas.is_empty(),
    "a category or regional manager needs areas, and nobody else has any"

pub Job is Json
