# trays

Proposes trims and mergers of surgical trays, as SPEC.md describes.
