// What the Clerk shows a chair who looks ahead. None of it gives away an order or a story.
import ./clerk
import ./page { Page }
import ./petitions { Petition }
import ./prospects
import ./year { Year }

// `opened` is how many sittings have opened so far.
pub fn list_petitions(edit page: Page, year: Year, opened: Int) {
  page.paragraph("The Clerk takes the petitions out from under the teapot.")
  page.gap()
  for petition in Petition.all {
    standing = if year.verdict(petition) is some(tally) {
      clerk.settlement(petition, tally)
    } else {
      "{prospects.standing(year, opened, petition).title}"
    }

    page.labeled("  {petition.family.title}".pad_end(12), "{clerk.terms(petition)}: {standing}")
    page.labeled(" ".repeat(12), """
      Presented at sitting {clerk.dated(petition.presented)}, due at {clerk.dated(petition.due)}.
      """)
  }
}
