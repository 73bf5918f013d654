// Separates the long graphite flakes in a micrograph of cast iron from specks and round pits, and
// measures them.

pub module

import ./background
import ./criteria
import ./full_tree
import ./picture
import ./report
import ./sample
import ./scale
import ./tree

pub type Picture = picture.Picture
pub type PictureError = picture.PictureError
pub type Side = picture.Side

pub type Tree = tree.Tree
pub type Region = full_tree.Region

pub type Criteria = criteria.Criteria
pub type ElongationLimit = criteria.ElongationLimit

pub type Background = background.Background
pub type BackgroundError = background.BackgroundError

pub type Report = report.Report
pub type Flake = report.Flake
pub type Summary = report.Summary
pub type Total = report.Total
pub type Grade = report.Grade

pub type Scale = scale.Scale
pub type ScaleError = scale.ScaleError
pub type SizeClass = scale.SizeClass

pub type Specimen = sample.Specimen
pub type Feature = sample.Feature
