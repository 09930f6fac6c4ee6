// What a plan's steps are built from.
import ./bands { Band }
import ./menus { Menu }
import ./pins { Theme }
import ./request { Request }
import ./rows { Row }
import ./survey { Survey }
import ./tracks { Kind, Track }

pub data Groundwork {
  theme: Theme,
  menus: List<Menu>,
  survey: Survey,
  bands: List<Band>,
  tracks: List<Track>,
  kinds: List<Kind>,
}

pub fn Groundwork.new(request: Request, take given: List<Row>) -> Groundwork {
  claim menus.are_for(request, old given, result.menus)
  claim bands.are_for(request.size.height, request.symmetry, result.bands)

  theme = Theme.new(request)
  all_menus = menus.of_rows(request, theme.loose, given)
  survey = Survey.new(request, theme.middle_rows(request, all_menus))
  var by_track = tracks.list(request.size.width, request.symmetry)
  kinds = tracks.sort_into_kinds(edit by_track, request, survey.columns)
  Groundwork {
    theme,
    menus: all_menus,
    survey,
    bands: bands.list(request.size.height, request.symmetry),
    tracks: by_track,
    kinds,
  }
}
