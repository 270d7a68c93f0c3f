// A long load's run along a road, and how close its whole body comes to poles and walls.

part of spirals

pub type Load = loads.Load
pub type BadDimension = loads.BadDimension
