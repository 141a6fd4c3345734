# line_overlays
Memory views that record changes one 64-byte line at a time over a common base.
