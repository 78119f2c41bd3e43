// The tabs in which the coach enters everything that isn't dragged.
import widgets/tabs
import ./bay_panel { BayPanel }
import ./course_panel { CoursePanel }
import ./fleet_panel { FleetPanel }
import ./safety_panel { SafetyPanel }
import ./weather_panel { WeatherPanel }

pub table Panel | title: Str {
  weather       | "Weather"
  course        | "Course"
  fleet         | "Fleet"
  safety        | "Safety"
  bay           | "Bay"
}

pub var open = Panel.weather

pub view Panels() {
  <section class="panels" aria-label="Settings">
    <tabs.Tabs
      id="panels"
      aria-label="Settings"
      items={Panel.all}
      selected={@open}
      on.select={@open = value}
    >
      view label(panel) { {panel.title} }
    </tabs.Tabs>
    <tabs.Panel id="panels" class="panel">
      match @open {
        :weather => <WeatherPanel/>
        :course => <CoursePanel/>
        :fleet => <FleetPanel/>
        :safety => <SafetyPanel/>
        :bay => <BayPanel/>
      }
    </tabs.Panel>
  </section>
}
