// Tells a reporter whether there will be a clear card for their booking.
import icons { Icon }
import /share/forecast { Outlook }

pub view CardOutlook(outlook: Outlook) {
  <div class="outlook outlook-{outlook.level.name}">
    <Icon name={if outlook.level is :enough { icons.circle_check } else { icons.triangle_alert }}/>
    <div>
      <strong>{outlook.level.headline()}</strong>
      if outlook.level is not :enough { " {outlook.explanation()}" }
    </div>
  </div>
}
