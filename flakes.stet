// Separates the long graphite flakes in a micrograph of cast iron from specks and round pits.

pub module

import ./picture

pub type Side = picture.Side

pub type Picture = picture.Picture
pub type PictureError = picture.PictureError
