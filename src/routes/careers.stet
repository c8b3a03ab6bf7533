// Occupations as they stand for the caller, and the training that leads to them.
import error
import json { Json }
import server/http { Request }
import server/verbs { Verbs }
import /src/admission { Blocker, Waiver, are_waivers_of, is_admitted, waivers_in }
import /src/catalog { Catalog }
import /src/entries { CourseId, LicenseId, Occupation, OccupationId, Requirement, SkillId }
import /src/fit { Basis, Candidate }
import /src/licensing { is_held }
import /src/sequence { route_hours }
import /src/shortlist { shortlist, suggested_courses }
import /src/training { Gap, Planner, Route }
import ./own { Veteran }

pub fn add_routes(edit router: http.Router<Text>) {
  router.read("GET /me/occupations/:occupation", show_occupation)
  router.read("GET /me/shortlist", show_shortlist)
  router.read("GET /me/training/:course", show_training)
}

data Step { id: CourseId, name: Text, hours: Int }

data RouteView {
  courses: List<Step>,
  hours: Int,
  is_shortest: Bool,
  no_course_for: List<Gap>,
  waived: List<Waiver>,
}

data OccupationView is Json {
  id: OccupationId,
  name: Text,
  is_qualified: Bool,
  met_by_experience: List<SkillId>,
  met_by_training: List<SkillId>,
  missing_skills: List<Requirement>,
  missing_licenses: List<LicenseId>,  // These are still to be obtained at the end of the route.
  route: RouteView,
}

fn show_occupation(caller: Veteran, request: Request, occupation: OccupationId) -> OccupationView {
  own.read(caller, request, (catalog, profile, today) => {
    listed = error.found(catalog.occupations.get(occupation))
    candidate = Candidate(catalog, profile, today)
    route = Planner(candidate).route(candidate.gaps(listed))
    occupation_view(candidate, occupation, listed, route)
  })
}

data SuggestionView {
  id: CourseId,
  closes: List<Gap>,
  occupations: List<OccupationId>,
  route: List<Step>,
  hours: Int,
  waived: List<Waiver>,
}

data ShortlistView is Json { occupations: List<OccupationView>, courses: List<SuggestionView> }

fn show_shortlist(caller: Veteran, request: Request) -> ShortlistView {
  own.read(caller, request, (catalog, profile, today) => {
    candidate = Candidate(catalog, profile, today)
    planner = Planner(candidate)
    listed = shortlist(candidate, planner)
    occupations = listed.map(((prospect, route)) => {
      occupation_view(candidate, prospect.id, prospect.occupation, route)
    })

    suggestions = suggested_courses(planner, listed.map(((prospect, _)) => prospect))
    courses = suggestions.map(suggestion => SuggestionView {
      id: suggestion.course,
      closes: suggestion.benefit.gaps.keys(),
      occupations: suggestion.benefit.occupations.keys(),
      route: steps(catalog, suggestion.route),
      hours: suggestion.hours,
      waived: waivers_in(candidate, suggestion.route),
    })

    ShortlistView { occupations, courses }
  })
}

// An open course has `route`, `hours` and `waived`, and a closed one has `blocked_by`.
data TrainingView is Json {
  is_open: Bool,
  route: List<Step>? = none,
  hours: Int? = none,
  waived: List<Waiver>? = none,
  blocked_by: List<Blocker>? = none,
}

fn show_training(caller: Veteran, request: Request, course: CourseId) -> TrainingView {
  own.read(caller, request, (catalog, profile, today) => {
    if not catalog.courses.has(course) { fail error.not_found() }
    training_view(Candidate(catalog, profile, today), course)
  })
}

fn training_view(candidate: Candidate, course: CourseId) -> TrainingView {
  claim if result.is_open {
    result.route is some(listed)
      and listed.any(step => step.id == course)
      and every step in listed { is_admitted(candidate, step.id) }
  }

  planner = Planner(candidate)
  number = planner.admissions.open.find(course)
    else return TrainingView { is_open: false, blocked_by: planner.admissions.blockers(course) }
  route = planner.route_to_course(number)
  TrainingView {
    is_open: true,
    route: steps(candidate.catalog, route),
    hours: route_hours(candidate.catalog, route),
    waived: waivers_in(candidate, route),
  }
}

fn occupation_view(
  candidate: Candidate,
  id: OccupationId,
  occupation: Occupation,
  route: Route,
) -> OccupationView {
  claim result.is_qualified
    == ((every required in occupation.skills { not candidate.lacks(required) })
      and every license in occupation.licenses {
        is_held(candidate.catalog, candidate.profile.licenses, license, candidate.today)
      })

  claim every skill: SkillId {
    result.met_by_experience.has(skill) == any required in occupation.skills {
      required.skill == skill and candidate.has_experience_for(required)
    }
  }

  claim result.route.courses.map(step => step.id) == route.courses
  claim result.route.hours == route.hours and result.route.no_course_for == route.no_course_for
  claim are_waivers_of(candidate, route.courses, result.route.waived)

  gaps = candidate.gaps(occupation)
  OccupationView {
    id,
    name: occupation.name,
    is_qualified: gaps.count() == 0,
    met_by_experience: met_by(:experience, candidate, occupation),
    met_by_training: met_by(:training, candidate, occupation),
    missing_skills: gaps.skills,
    missing_licenses: gaps.licenses,
    route: RouteView {
      courses: steps(candidate.catalog, route.courses),
      hours: route.hours,
      is_shortest: route.is_shortest,
      no_course_for: route.no_course_for,
      waived: waivers_in(candidate, route.courses),
    },
  }
}

fn met_by(basis: Basis, candidate: Candidate, occupation: Occupation) -> List<SkillId> {
  var skills = List<SkillId>()
  for required in occupation.skills {
    if candidate.meets(required) == basis { skills.push(required.skill) }
  }

  skills
}

fn steps(catalog: Catalog, courses: [CourseId]) -> List<Step> {
  claim result.map(step => step.id) == courses
  claim every step in result { catalog.courses.row(step.id)?.hours == step.hours }

  courses.map(id => {
    course = catalog.course(id)
    Step { id, name: course.name, hours: course.hours }
  })
}
