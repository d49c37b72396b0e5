# Notes

## Open questions
- **May a receipt show money that ends up with a district that doesn't cover the area?** A county
  may pass part of its tax to a city's fund. We follow that money to the city's service, and show
  it as the county's tax. Only the districts that cover the area charge anything, or are listed.
- **Should an earmarked tax displace other taxes in a fund that they share?** If a library levy is
  paid into a general fund, we show the levy only on libraries, and still spread the general tax
  over that fund's whole budget, libraries included. To do otherwise we'd need what each tax raises
  in all, which the spec doesn't have volunteers enter. Giving the levy and its spending a fund of
  their own avoids the question.

## Rules that must always hold
1. My receipt's lines add up to my tax bill, to the cent, however small items were folded.
2. Money that's passed between funds counts as spending only once, where it's finally spent.
3. An earmarked tax goes only to its stated purposes.
4. My receipt has every district that covers my area, and no other.
5. A mistake in the figures is reported, and never published as a receipt.
6. Building the site never destroys a file that the program didn't write, or leaves half a site.
