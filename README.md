# Instructions for the Fish Market

The TCP server of an auction game, which SPEC.md describes.
