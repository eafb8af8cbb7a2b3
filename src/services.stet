// Sorts the examined files into services.
import ./logs { Log }
import ./names

pub data Service { name: Text, logs: List<Log> }

// The services come in the order of their names.
pub fn group(logs: [Log]) -> List<Service> {
  var services = Map<Text, Service>()
  for log in logs {
    name = names.parse(log.name()).service
    services.get_or_insert(name, Service { name, logs: [] }).logs.push(log)
  }

  services.values().sorted_by(service => service.name[..])
}
