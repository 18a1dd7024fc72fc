# sitefiles

Explains a hosted site's file listing as known software releases plus leftovers.
